// Lunch Ordered and Delivered pairs a chat's lunch orders with a receipt, and splits the bill.
must only panic explicitly

import icons { Icon }
import widgets/dialog
import widgets/shortcuts
import widgets/tabs
import widgets/toasts
import widgets/tooltips
import ./page/correction { Correction }
import ./page/keep_dialog { KeepDialog }
import ./page/new_lunch { NewLunch }
import ./page/paste { Paste }
import ./page/settle_up { SettleUp }
import ./page/state { Step }
import ./page/tab_page { TabPage }
import ./page/tab_state
import ./page/untangle { Untangle }
import ./page/which_lunch { WhichLunch }
import ./reading/rows
import ./rules/money

// A lunch is only cleared once the payer has said so, or it's safely on the tab.
claim before state.put_away() {
  new_lunch.ask returned :clear or tab_state.keep returned true
}

// A kept lunch is only removed, or a correction abandoned, once the payer has said yes.
claim before state.abandon(_) { dialog.confirm returned true }
claim before tab_state.remove_lunch(_) { dialog.confirm returned true }

// Only the dialog that asks for a lunch's name puts one on the tab.
claim never uses tab_state.keep except [KeepDialog]

// A till may mark thousands with a point, so no field may read an amount as a receipt's is read.
claim never uses money.read_amount except [rows.read_price]

type Shortcut = undo | redo

const commands = [
  shortcuts.Command { id: Shortcut.undo, label: "Undo", keys: "mod+z" },
  shortcuts.Command { id: Shortcut.redo, label: "Redo", keys: "mod+shift+z" },
]

view Page() {
  var listener = shortcuts.Listener()

  fn press(key: KeyEvent) {
    if key.in_text_field or not state.step.needs_food() { return }
    shortcut = @listener.press(key, commands) else return
    match shortcut {
      :undo => state.undo_answer()
      :redo => state.redo_answer()
    }
  }

  <div id="top" class="app" on.keydown={press(event)}>
    <header class="bar">
      <h1><Icon name={icons.soup}/>"Lunch Ordered and Delivered"</h1>
      <Steps/>
      <Tools/>
    </header>
    <main>
      <Correction/>
      <tabs.Panel id="steps">
        match state.step {
          :paste => <Paste/>
          :untangle | :settle_up if state.may_be_new_lunch => <WhichLunch/>
          :untangle => <Untangle/>
          :settle_up => <SettleUp/>
          :tab => <TabPage/>
        }
      </tabs.Panel>
    </main>
    <KeepDialog/>
    <dialog.ConfirmDialog/>
    <toasts.ToastList/>
    <tooltips.Tooltips/>
  </div>
}

view Steps() {
  live locked: List<Int> = if state.has_food { [] } else { [1, 2] }

  <tabs.Tabs
    id="steps"
    class="steps"
    aria-label="Steps"
    items={Step.all}
    selected={state.step}
    disabled={@locked}
    on.select={state.go_to(value)}
  >
    view label(step) { {step.title} }
  </tabs.Tabs>
}

view Tools() {
  <div class="tools">
    if state.step.needs_food() {
      <button
        class="ghost icon"
        aria-label="Undo"
        data-tip="Undo"
        disabled={not state.can_undo}
        on.click={state.undo_answer()}
      >
        <Icon name={icons.undo_2}/>
      </button>
      <button
        class="ghost icon"
        aria-label="Redo"
        data-tip="Redo"
        disabled={not state.can_redo}
        on.click={state.redo_answer()}
      >
        <Icon name={icons.redo_2}/>
      </button>
    }
    if not state.is_blank or state.has_answers or state.is_reopened {
      <NewLunch/>
    }
  </div>
}
