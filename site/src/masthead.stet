// The page's name, and the ways to get to each kind of puzzle.
import icons { Icon }
import router

import ./calendar
import ./contents { Contents }
import ./help { Help }
import ./sounds

pub view Masthead() {
  var is_book_open = false
  var is_help_open = false

  live sound_label = if sounds.is_muted { "Turn the sound on" } else { "Turn the sound off" }

  <header class="masthead">
    <img src="cabbage.svg" alt=""/>
    <h1>
      <span class="acid">"Pink,"</span>" "
      <span class="neutral">"Purple,"</span>" "
      <span class="base">"Green"</span>
    </h1>
    <button
      class="ghost icon"
      aria-label={@sound_label}
      data-tip={@sound_label}
      on.click={sounds.toggle_mute()}
    >
      <Icon name={if sounds.is_muted { icons.volume_x } else { icons.volume_2 }}/>
    </button>
    <button
      class="ghost icon"
      aria-label="How to play"
      data-tip="How to play"
      on.click={@is_help_open = true}
    >
      <Icon name={icons.circle_question_mark}/>
    </button>
    <nav>
      <button on.click={@is_book_open = true}><Icon name={icons.book_open}/>"Recipes"</button>
      // Yesterday's special has the same address, so following the link isn't enough to replace it.
      <Doorway name="special" on.click={calendar.look_again()}>
        <Icon name={icons.chef_hat}/>"Today's special"
      </Doorway>
      <Doorway name="make"><Icon name={icons.hammer}/>"Make your own"</Doorway>
    </nav>
    if @is_book_open { <Contents on.close={@is_book_open = false}/> }
    if @is_help_open { <Help on.close={@is_help_open = false}/> }
  </header>
}

view Doorway(name: Str, children: view(), ...a) {
  <a class="button" href="?{name}" aria-current={if router.query(name) is not none { "page" }} ...>
    children()
  </a>
}
