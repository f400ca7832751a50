import icons { Icon }
import widgets/toasts
import ./words
import ../rules/bets { Bet, Kind, Side }
import ../rules/correction { Choice }
import ../state/betting { Pick }
import ../state/shown

table title(kind: Kind) -> Str {
  :halfway  => "Over or under"
  :slow     => "A slow season"
  :busy     => "A busy season"
  :spread   => "Near or far"
  :surprise => "A surprise"
}

table question(kind: Kind) -> Str {
  :halfway  => "Will the season beat your middle guess?"
  :slow     => "Would it be very slow, or just a bit?"
  :busy     => "Would it be a bit busy, or very?"
  :spread   => "How close will your middle guess be?"
  :surprise => "Is a flop likelier, or a runaway hit?"
}

pub view BetPanel() {
  <section class="panel bets" tabindex="-1">
    <header><h2 data-step="2">"Would you bet on it?"</h2><Progress/></header>
    if betting.current is some(bet) { <Question bet={bet}/> } else { <AllAccepted/> }
    <p class="aside news" role="status">
      if betting.fresh_pick is some(pick) {
        {news(pick)}
      } else if betting.current is none {
        "If you move the curve, any bet that changes is asked again."
      } else {
        "If one ticket feels like the better deal, pick it, and your curve will lean that way."
      }
    </p>
    if betting.offered.size < Kind.all.size {
      <p class="aside">"Some bets are left out, since whole numbers can't make them even."</p>
    }
  </section>
}

view Progress() {
  <div class="progress" role="group" aria-label="Bets">
    for i, bet in betting.offered key bet.kind {
      is_accepted = betting.is_accepted(bet)
      <button
        class="plain"
        class.accepted={is_accepted}
        aria-label={if is_accepted { "{title(bet.kind)}, accepted" } else { "{title(bet.kind)}" }}
        aria-current={betting.current == bet}
        data-tip={title(bet.kind)}
        on.click={betting.turn_to(bet.kind)}
      >
        if is_accepted { <Icon name={icons.check}/> } else { "{i + 1}" }
      </button>
    }
  </div>
}

view Question(bet: Bet) {
  <div>
    <p class="question"><b>"{title(bet.kind)}. "</b>{question(bet.kind)}</p>
    <p class="muted">"Your curve calls this about even. Which ticket do you want?"</p>
  </div>
  <div class="tickets"><Ticket bet={bet} choice={:first}/><Ticket bet={bet} choice={:second}/></div>
  <Answer class="primary" bet={bet} choice={none}>"Either one. It's a fair bet"</Answer>
}

fn chance_of(side: Side) -> Text { words.percent(side.chance(shown.forecast.curve)) }

view Ticket(bet: Bet, choice: Choice) {
  live side = choice.side_of(bet)

  <Answer class="plain ticket {choice.name}" bet={bet} choice={choice}>
    <small>"Wins if people want"</small>
    <strong>{words.side(@side)}</strong>
    <small class="odds">"{chance_of(@side)} chance"</small>
  </Answer>
}

// A button that picks a ticket, or accepts the bet if there's no `choice`.
view Answer(bet: Bet, choice: Choice?, children: view(), ...button) {
  // The click saves any guess that she's typing before this button hears it, which may change the
  // bet. So this is the one that she saw as she pressed.
  var pressed: Bet? = none

  fn answer(click: PointerEvent) {
    // The second half of a double click would answer a bet that she hasn't seen.
    if click.click_count > 1 { return }
    seen = if @pressed.take() is some(earlier) and click.click_count > 0 { earlier } else { bet }
    is_counted = if choice is some(side) {
      betting.prefer(seen, side)
    } else {
      betting.accept(seen)
    }

    if not is_counted {
      toasts.show("That bet had just changed, so your answer wasn't counted.")
    }
  }

  <button ... on.pointerdown={@pressed = bet} on.click={answer(event)}>children()</button>
}

fn news(pick: Pick) -> Text {
  if not pick.had_room {
    return "Your curve has no room to lean further that way. Spread its points out, and try again."
  }

  (hers, other) = (pick.choice.side_of(pick.bet), pick.choice.other().side_of(pick.bet))
  opening = "The chance of “{words.side(hers)}” is now {chance_of(hers)}, "
    + "against {chance_of(other)} for “{words.side(other)}”"
  if betting.current?.kind == pick.bet.kind {
    "{opening}, so the bet has moved. Is it fair now?"
  } else {
    "{opening}. “{title(pick.bet.kind)}” can't be made even any more."
  }
}

view AllAccepted() {
  <p role="status"><b>"Your curve says what you believe. "</b>"You called these fair:"</p>
  <ul class="settled">
    for bet in betting.offered key bet.kind {
      <li>
        <span class="first">{words.side(bet.first)}</span>
        " against "
        <span class="second">{words.side(bet.second)}</span>
      </li>
    }
  </ul>
}
