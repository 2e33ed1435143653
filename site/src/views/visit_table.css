.credit { display: block; overflow-wrap: anywhere }
