// The buttons with which she decides an entry.
import icons { Icon }
import widgets/menus
import ../desk
import ../rules/entries { Entry }
import ../rules/pour { Match, Pairing }
import ../wording { casting_name, wax_names }
import ./by_hand

// These go at the end of the casting's line.
pub view Controls(entry: Entry) {
  match entry.finding {
    :confirmed(made) => <Stamp made={made}/>
    :proposed(pairing) => {
      if desk.gauge.fit(desk.pour, pairing) != :light {
        <button
          class="small"
          aria-label="Confirm {casting_name(desk.pour, pairing.casting)}"
          on.click={desk.confirm(pairing, :sound)}
        >
          "Confirm"
        </button>
      }
      <CastingMenu casting={pairing.casting} offered={[pairing]}/>
    }
    :left_over => {
      for casting in entry.pieces.castings { <CastingMenu casting={casting} offered={[]}/> }
      for wax in entry.pieces.waxes.filter(it => not desk.pour.is_replaced(it)) {
        <button
          class="small ghost"
          aria-label="Match {wax_names(desk.pour, [wax], desk.shared_marks)} by hand"
          on.click={by_hand.open(none, wax)}
        >
          "Match by hand"
        </button>
      }
    }
    :tied(_) => {}
  }
}

// These go under the castings, when there's more to say than yes.
pub view Choices(entry: Entry) {
  if entry.finding is :tied(options) {
    shortlist = entry.shortlist(desk.pour, desk.gauge)
    for casting in entry.pieces.castings {
      <TieChoices
        casting={casting}
        options={options.filter(it => it.casting == casting)}
        shown={shortlist.filter(it => it.casting == casting)}
      />
    }
  } else if entry.finding is :proposed(pairing) and desk.gauge.fit(desk.pour, pairing) == :light {
    <VerdictChoices pairing={pairing}/>
  }
}

// These go under the waxes, for each fresh one that's in no confirmed match.
pub view FreshWaxChoices(entry: Entry) {
  for wax in entry.pieces.waxes.filter(it => desk.pour.can_take_back(it)) {
    name = wax_names(desk.pour, [wax], desk.shared_marks)
    number = desk.pour.wax_number(wax)

    <div class="choice screen-only">
      if entry.pieces.waxes.size > 1 { <span class="subject">{name}</span> }
      if desk.pour.is_awaited(wax) {
        <button
          class="small"
          aria-label="{name} never came out"
          on.click={desk.say_never_came_out(wax)}
        >
          "It never came out"
        </button>
      }
      <button
        class="small"
        aria-label="Take back wax {number} of {name}"
        on.click={desk.take_back(wax)}
      >
        "Take back wax {number}"
      </button>
    </div>
  }
}

view Stamp(made: Match) {
  <span class="stamp {made.verdict.name}">
    if made.verdict == :sound {
      "Confirmed"
    } else if desk.pour.is_scrap(made) {
      "Scrap"
    } else {
      "Short pour"
    }
  </span>
  <button
    class="small ghost icon"
    aria-label="Undo the match of {casting_name(desk.pour, made.pairing.casting)}"
    data-tip="Undo this match"
    on.click={desk.unmatch(made.pairing.casting)}
  >
    <Icon name={icons.undo_2}/>
  </button>
}

view CastingMenu(casting: Int, offered: [Pairing]) {
  <menus.Menu class="small ghost icon" aria-label="More for {casting_name(desk.pour, casting)}">
    view label() { <Icon name={icons.ellipsis}/> }
    if not offered.is_empty() {
      <menus.MenuItem on.click={desk.rule_out(offered)}>
        if offered.size == 1 { "That's not it" } else { "It's none of these" }
      </menus.MenuItem>
    }
    <menus.MenuItem on.click={by_hand.open(casting, offered.first()?.wax, offered.first()?.second)}>
      "Match by hand…"
    </menus.MenuItem>
    if desk.pour.ruled_out.any(pairing => pairing.casting == casting) {
      <menus.MenuItem on.click={desk.reconsider(casting)}>
        "Bring back what I ruled out"
      </menus.MenuItem>
    }
  </menus.Menu>
}

view VerdictChoices(pairing: Pairing) {
  name = casting_name(desk.pour, pairing.casting)

  <div class="choice">
    <span class="subject">"{name} is"</span>
    <button
      class="small"
      aria-label="{name} is a short pour"
      on.click={desk.confirm(pairing, :short)}
    >
      "A short pour"
    </button>
    <button
      class="small"
      aria-label="{name} is sound, just light"
      on.click={desk.confirm(pairing, :sound)}
    >
      "Sound, just light"
    </button>
  </div>
}

view TieChoices(casting: Int, options: [Pairing], shown: [Pairing]) {
  <div class="choice">
    <span class="subject">"{casting_name(desk.pour, casting)} is"</span>
    for pairing in shown key "{pairing.wax} {pairing.second else -1}" {
      <TieOption pairing={pairing}/>
    }
    if shown.size < options.size { <small>"or {options.size - shown.size} more"</small> }
    <CastingMenu casting={casting} offered={shown}/>
  </div>
}

// It says if the casting would be light or heavy for this wax. A light one needs her verdict too.
view TieOption(pairing: Pairing) {
  fit = desk.gauge.fit(desk.pour, pairing)
  waxes = wax_names(desk.pour, pairing.waxes(), desk.shared_marks)
  label = if fit == :fits { waxes } else { "{waxes}, but {fit.name}" }
  sentence = "{casting_name(desk.pour, pairing.casting)} is {label}"

  if fit == :light {
    <menus.Menu class="small option" aria-label={sentence}>
      view label() { "{label}…" }
      <menus.MenuItem on.click={desk.confirm(pairing, :short)}>"It's a short pour"</menus.MenuItem>
      <menus.MenuItem on.click={desk.confirm(pairing, :sound)}>"It's sound"</menus.MenuItem>
    </menus.Menu>
  } else {
    <button class="small option" aria-label={sentence} on.click={desk.confirm(pairing, :sound)}>
      {label}
    </button>
  }
}
