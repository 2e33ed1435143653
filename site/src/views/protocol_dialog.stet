import ../rules/protocol { FlowerThreshold, Percent, Protocol, SeasonCount, Tolerance }
import ../rules/refusal { Refusal }
import ../store
import ./form_dialog { FormDialog }

pub view ProtocolDialog(on.close) {
  var opened = store.book.protocol
  var flowers: FlowerThreshold? = store.book.protocol.first_bloom_flowers
  var percent: Percent? = store.book.protocol.full_bloom_percent
  var tolerance: Tolerance? = store.book.protocol.tolerance_days
  var seasons: SeasonCount? = store.book.protocol.seasons_needed
  var refusal: Refusal? = none

  fn save() {
    agreed = Protocol {
      first_bloom_flowers: @flowers else return,
      full_bloom_percent: @percent else return,
      tolerance_days: @tolerance else return,
      seasons_needed: @seasons else return,
    }

    store.change(:rules(@opened), "Rules saved", it => it.protocol = agreed)
    on.close()
  }

  <FormDialog
    title="The team's rules"
    refusal={edit @refusal}
    on.save={save() catch e { @refusal = e }}
    on.close={on.close()}
  >
    <p class="muted">"These apply to every tree, in past seasons too."</p>
    <label>
      "Flowers open for first bloom" <input inputmode="numeric" required value={edit @flowers}/>
    </label>
    <label>
      "Percent of buds open for full bloom"
      <input inputmode="numeric" required value={edit @percent}/>
    </label>
    <label>
      "Days that a replacement may differ by"
      <input inputmode="numeric" required value={edit @tolerance}/>
    </label>
    <label>
      "Seasons that it has to match" <input inputmode="numeric" required value={edit @seasons}/>
    </label>
  </FormDialog>
}
