// An average hides how differently a season can go, so this shows her stock in twenty of them.
import widgets/list_keys
import ../state/desk
import ../state/shown

const season_count = 20

pub view Seasons() {
  live stock = shown.stock
  live has_any_on_hand = desk.product.on_hand > 0
  live subject = if @has_any_on_hand {
    "Your stock of {@stock.with_commas()}"
  } else {
    "This order"
  }

  live seasons = shown.forecast.curve.typical_seasons(season_count)
  live most_left = max(@stock - @seasons[0], 0)
  live most_missed = max(@seasons[season_count - 1] - @stock, 0)

  // An item's height, as a percent of the picture's.
  live scale = 100.0 / F64(@most_left + @most_missed)

  // Tab stops at just the first season, and the arrows go on from there.
  fn step_from(index: Size, key: KeyEvent) {
    if key.ctrl or key.meta or key.alt { return }
    move = list_keys.move_for(key.key, :row) else return
    next = list_keys.item_after(move, index, season_count, :stop, _ => true) else return
    Window.focus("season-{next}")
    key.prevent_default()
  }

  <figure>
    <figcaption><h3>"{@subject}, in {season_count} equally likely seasons"</h3></figcaption>
    <div class="seasons">
      for i, wanted in @seasons key i {
        <div
          id="season-{i}"
          class="season"
          role="img"
          tabindex={if i == 0 { 0 } else { -1 }}
          aria-label={story(@stock, wanted, @has_any_on_hand)}
          data-tip={story(@stock, wanted, @has_any_on_hand)}
          on.keydown={step_from(i, event)}
        >
          <div
            class="bar"
            class.short={wanted > @stock}
            style.height="{F64((@stock - wanted).abs()) * @scale}%"
            style.bottom="{F64(@most_missed - max(wanted - @stock, 0)) * @scale}%"
          ></div>
        </div>
      }
    </div>
    <p class="key">
      <span class="over">"Leftovers in {@seasons.count(wanted => wanted < @stock)}"</span>
      <span class="short">"Missed sales in {@seasons.count(wanted => wanted > @stock)}"</span>
    </p>
  </figure>
}

fn story(stock: Int, wanted: Int, has_any_on_hand: Bool) -> Text {
  opening = "People want {wanted.with_commas()}"
  if wanted < stock {
    return "{opening}, so you have {(stock - wanted).with_commas()} left over"
  }

  if wanted > stock {
    return "{opening}, so you miss {(wanted - stock).with_noun("sale", "sales")}"
  }

  if has_any_on_hand { "{opening}, just what you have" } else { "{opening}, just what you ordered" }
}
