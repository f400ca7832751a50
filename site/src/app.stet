import router
import site
import widgets/shortcuts
import widgets/tabs
import widgets/toasts
import widgets/tooltips
import ./state/desk
import ./state/dragging
import ./state/held_keys
import ./state/saving
import ./views/bet_panel { BetPanel }
import ./views/order_panel { OrderPanel }
import ./views/order_sheet { OrderSheet }
import ./views/presses
import ./views/product_bar { ProductBar }
import ./views/sketch_panel { SketchPanel }

const config = site.Config { base: "./" }

type Command = undo | redo

const commands = [
  shortcuts.Command { id: Command.undo, label: "Undo", keys: "mod+z" },
  shortcuts.Command { id: Command.redo, label: "Redo", keys: "mod+shift+z" },
]

view Page() {
  var listener = shortcuts.Listener()

  // Saving a field as she leaves could do harm, since half of a number may push her other guesses.
  task guard_unsaved_work {
    run while presses.is_typing or saving.has_failed

    await router.ask_before_leaving("Leave without saving?")
  }

  fn press(key: KeyEvent) {
    if key.repeat { held_keys.note_repeat() }
    if key.key == "Escape" { dragging.cancel() }
    match @listener.press(key, commands) else return {
      :undo => desk.go_back()
      :redo => desk.go_forward()
    }
  }

  <presses.Main class="page" on.keydown={press(event)} on.keyup={held_keys.let_go()}>
    <header>
      <h1>"Sketch Your Uncertainty"</h1>
      <p>"No sales history? Drag the dots to draw what feels likely, and see how many to order."</p>
    </header>
    if saving.is_unreadable {
      <p class="alert warning" role="alert">
        "Your saved products couldn't be read, so these are the examples. A change here will take their place."
      </p>
    }
    <ProductBar/>
    <tabs.Panel id="products"><Workbench key={desk.product.id}/></tabs.Panel>
    <OrderSheet/>
    <toasts.ToastList/>
    <tooltips.Tooltips/>
  </presses.Main>
}

view Workbench() {
  <div class="workbench">
    <SketchPanel/>
    <div class="beside"><BetPanel/><OrderPanel/></div>
  </div>
}
