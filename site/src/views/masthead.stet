// The bar along the top, with the bay's name and the ways to other bays.
import browser
import icons { Icon }
import widgets/toasts
import ../game
import ../making/names
import ../rules/career { BayNumber }
import ./help { Help }

pub view Masthead() {
  var shows_help = false

  <header class="masthead">
    <h1>"Where the Jellyfish Start"</h1>
    <nav aria-label="Bays">
      <BayLink step={-1} class="button ghost icon" aria-label="Previous chart">
        <Icon name={icons.chevron_left}/>
      </BayLink>
      <p>"Chart {game.bay_number} · {names.bay_name(game.bay_number)}"</p>
      <BayLink step={1} class="button ghost icon" aria-label="Next chart">
        <Icon name={icons.chevron_right}/>
      </BayLink>
    </nav>
    <div class="tools">
      <span
        class="total"
        role="img"
        tabindex="0"
        aria-label="{game.stars.with_noun("star", "stars")} in all"
        data-tip="Stars from all your bays"
      >
        <Icon name={icons.star}/>"{game.stars}"
      </span>
      <button
        class="ghost icon"
        aria-label="Copy a link to this bay"
        data-tip="Copy a link to this bay"
        on.click={await copy_link()}
      >
        <Icon name={icons.link}/>
      </button>
      <button class="ghost" aria-label="How to play" on.click={@shows_help = true}>
        <Icon name={icons.circle_question_mark}/><span class="wide-only">"How to play"</span>
      </button>
    </div>
  </header>
  if @shows_help { <Help on.close={@shows_help = false}/> }
}

pub view BayLink(step: Int, children: view(), ...a) {
  if BayNumber.of(game.bay_number + step) is some(number) {
    <a href="?bay={number}" ...>children()</a>
  }
}

fn copy_link() {
  if await Clipboard.write(window.location.href) {
    toasts.show("Link copied. A friend gets the same bay, with fresh floats.", kind: :success)
  } else {
    toasts.show("The link couldn't be copied, but the page's address is the same.", kind: :warning)
  }
}
