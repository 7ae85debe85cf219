// A receipt, on the tinker's own billhead.
import ./picture { Picture }
import ./receipt { Receipt, in_pence }

// It takes the focus, so that it's read from the top, and a key that's still down presses nothing.
pub view Slip(receipt: Receipt, picture: Picture?) {
  <article class="slip" tabindex="0" autofocus aria-label={receipt.heading()}>
    <div class="paper">
      <header>
        <h3>"The Tinker"</h3>
        <p>"Pots, pans & kettles mended with the soup in"</p>
      </header>
      <p class="job"><b>{receipt.heading()}</b></p>
      <dl class="holes">
        for hole in receipt.holes {
          <div>
            <dt>
              {hole.place} if not hole.is_his { " (my own)" }
            </dt>
            <dd class.failed={not hole.has_held}>
              "{hole.patch}, {if hole.has_held { "held" } else { "didn't hold" }}"
            </dd>
          </div>
        }
      </dl>
      <dl class="returned"><div><dt>"Soup returned"</dt><dd>{receipt.returned}</dd></div></dl>
      <blockquote><b>"“{receipt.verdict}”"</b><i>{receipt.aside}</i></blockquote>
      <dl class="bill">
        for line in receipt.lines {
          <div><dt>{line.words}</dt><dd>{in_pence(line.pence)}</dd></div>
        }
        <div class="total"><dt>"Total"</dt><dd>{in_pence(receipt.total)}</dd></div>
      </dl>
      if receipt.remark is some(remark) { <p class="remark">{remark}</p> }
      <p class="stamp">
        if receipt.total > 0 { "Paid, with thanks" } else { "Nothing to pay" }
      </p>
    </div>
    if picture is some(painting) {
      <img file={painting.full} alt={painting.title}/>
    } else {
      <p>"This browser couldn't make the painting into a file."</p>
    }
  </article>
}
