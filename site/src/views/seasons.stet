// An average hides how differently a season can go, so this shows the order in twenty of them.
import widgets/list_keys
import ../state/desk

const season_count = 20

pub view Seasons() {
  live order = desk.order
  live seasons = desk.forecast.curve.typical_seasons(season_count)
  live most_left = max(@order - @seasons[0], 0)
  live most_missed = max(@seasons[season_count - 1] - @order, 0)

  // An item's height, as a percent of the picture's.
  live scale = 100.0 / F64(@most_left + @most_missed)

  // Tab stops at just the first season, and the arrows go on from there.
  fn step_from(index: Size, key: KeyEvent) {
    if key.ctrl or key.meta or key.alt { return }
    move = list_keys.move_for(key.key, :row) else return
    next = list_keys.item_after(move, index, season_count, :stop, _ => true) else return
    Window.focus("season-{next}")
    key.prevent_default()
  }

  <figure>
    <figcaption><h3>"This order, in {season_count} equally likely seasons"</h3></figcaption>
    <div class="seasons">
      for i, wanted in @seasons key i {
        <div
          id="season-{i}"
          class="season"
          role="img"
          tabindex={if i == 0 { 0 } else { -1 }}
          aria-label={story(@order, wanted)}
          data-tip={story(@order, wanted)}
          on.keydown={step_from(i, event)}
        >
          <div
            class="bar"
            class.short={wanted > @order}
            style.height="{F64((@order - wanted).abs()) * @scale}%"
            style.bottom="{F64(@most_missed - max(wanted - @order, 0)) * @scale}%"
          ></div>
        </div>
      }
    </div>
    <p class="key">
      <span class="over">"Leftovers in {@seasons.count(wanted => wanted < @order)}"</span>
      <span class="short">"Missed sales in {@seasons.count(wanted => wanted > @order)}"</span>
    </p>
  </figure>
}

fn story(order: Int, wanted: Int) -> Text {
  opening = "People want {wanted.with_commas()}"
  if wanted < order {
    return "{opening}, so you have {(order - wanted).with_commas()} left over"
  }

  if wanted > order {
    return "{opening}, so you miss {(wanted - order).with_noun("sale", "sales")}"
  }

  "{opening}, just what you ordered"
}
