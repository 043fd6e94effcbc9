// The foot of a sheet, which says who checked it, or lets the clerk sign.
import ../paper { Paper }
import ../signing { Standing, refusal_to_sign }
import ../state

pub view SignOff(paper: Paper, standing: Standing) {
  var name = ""
  var was_refused = false
  live refusal = refusal_to_sign(paper, @name, state.open_lines)

  fn sign() {
    @was_refused = @refusal is not none
    state.sign(paper, @name)
    if not @was_refused { @name = "" }
  }

  <div class="sign-off" tabindex="-1">
    if standing is :signed(by) {
      <p class="checked">"Checked by {by}"</p>
    } else {
      <p class="signature">"Checked by"</p>
      <form class="screen-only" on.submit={sign()}>
        <input
          aria-label="Your name, to sign {paper.number}"
          placeholder="Your name"
          value={edit @name}
        />
        <button aria-label="Sign {paper.number}">
          if standing == :changed { "Sign again" } else { "Sign this sheet" }
        </button>
      </form>
    }
    if standing != :draft {
      // A double click on Sign would land here.
      <button
        class="small ghost screen-only"
        aria-label="Withdraw the signature from {paper.number}"
        on.click={if event.click_count <= 1 { state.withdraw_signature(paper.case_id) }}
      >
        "Withdraw the signature"
      </button>
    }
    if @was_refused and standing.signer() is none and @refusal is some(reason) {
      <p class="alert warning refusal screen-only" role="alert">{reason}</p>
    }
  </div>
}
