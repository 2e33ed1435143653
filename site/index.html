<!doctype html>
<html lang="en">
<head>
  <meta charset="utf-8">
  <meta name="viewport" content="width=device-width, initial-scale=1">
  <title>Blossom Observer’s Season Report</title>
  <meta name="description" content="Turn irregular visits to a cherry tree into honest date ranges for first and full bloom.">
  <link rel="icon" href="/blossom.svg">
  %SCRIPTS%
  %STYLES%
</head>
<body></body>
</html>
