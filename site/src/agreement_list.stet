// The ceramicist's order book.
import locale
import ../../src/agreements { Agreement, ListedAgreement }
import ./agreement_forms { AgreementButtons }

// Those that are still open come first.
pub view AgreementList(all: [ListedAgreement], may_edit: Bool) {
  <section>
    <h2>"Agreements"</h2>
    if all.is_empty() {
      <p class="empty">"The ceramicist hasn't agreed to make any yet."</p>
    }
    <ul class="list agreements" tabindex="-1">
      for listed in all.sorted_by(it => it.agreement.outstanding == 0) key listed.agreement.id {
        agreement = listed.agreement
        <li>
          <div>
            <span class="terms">"{agreement.quantity} × {agreement.piece_name}"</span>
            <small>
              "Agreed by {agreement.agreed_by} on {locale.date(agreement.agreed_on)}"
              if agreement.ready_by is some(date) { ", for {locale.date(date)}" }
            </small>
          </div>
          if listed.is_overdue { <span class="badge danger">"Overdue"</span> }
          <Progress agreement={agreement}/>
          if may_edit and agreement.outstanding > 0 { <AgreementButtons agreement={agreement}/> }
        </li>
      }
    </ul>
  </section>
}

view Progress(agreement: Agreement) {
  if agreement.withdrawn > 0 {
    <span class="badge">"{agreement.delivered} delivered, {agreement.withdrawn} withdrawn"</span>
  } else if agreement.extra > 0 {
    <span class="badge success">"All delivered, and {agreement.extra} extra"</span>
  } else if agreement.outstanding == 0 {
    <span class="badge success">"All delivered"</span>
  } else {
    <span class="badge primary">"{agreement.delivered} of {agreement.quantity} delivered"</span>
  }
}
