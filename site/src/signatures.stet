// What the guests write at closing time, with the ledger of the day's water under it.
import ./chart { Chart }
import ./guest_book { Entry, Ledger, Sheet }
import ./opinion { Percent, Verdict }
import ./portraits { Cameo, Expression }
import ./remarks { Wording }
import ./week { Day }

// After practice, `originally` has each guest's share on the day that was taken over.
pub view Signatures(sheet: Sheet, wording: Wording, originally: [Percent] = []) {
  <ul>
    for i, entry in sheet.entries key i {
      <Signature day={sheet.day} entry={entry} wording={wording} originally={originally.get(i)}/>
    }
  </ul>
  <p class="ledger">{describe(sheet.ledger)}</p>
}

view Signature(day: Day, entry: Entry, wording: Wording, originally: Percent?) {
  guest = entry.opinion.guest

  <li>
    <Cameo guest={guest} expression={expression_for(entry.opinion.verdict())}/>
    <div>
      <blockquote>{remarks.remark(entry.opinion, wording)}</blockquote>
      <p class="signed">
        "{guest.title}, happy {entry.opinion.comfort()}% of the time"
        if originally is some(share) { " " <b>"(originally {share}%)"</b> }
      </p>
    </div>
    if not entry.readings.is_empty() {
      <Chart day={day} guest={guest} readings={entry.readings}/>
    }
  </li>
}

table expression_for(verdict: Verdict) -> Expression {
  :delighted or :content => :showing(:pleasant)
  :chilled               => :showing(:freezing)
  :cooked                => :showing(:scalded)
  :seesawed              => :dizzy
}

fn describe(ledger: Ledger) -> Text {
  "Measures in: {ledger.hot} hot and {ledger.cold} cold. Measures out: {ledger.to_tubs} to the tubs and {ledger.to_fern} to the fern."
}
