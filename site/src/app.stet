// Lunch Ordered and Delivered pairs a chat's lunch orders with a receipt, and splits the bill.
import icons { Icon }
import widgets/tabs
import widgets/tooltips
import ./page/board { Board }
import ./page/paste { Paste }
import ./page/state { Step }

view Page() {
  <div id="top" class="app">
    <header class="bar">
      <h1><Icon name={icons.soup}/>"Lunch Ordered and Delivered"</h1>
      <Steps/>
    </header>
    <main>
      <tabs.Panel id="steps">
        match state.step {
          :paste => <Paste/>
          :untangle => <Board/>
        }
      </tabs.Panel>
    </main>
    <tooltips.Tooltips/>
  </div>
}

view Steps() {
  live locked: List<Int> = if state.has_food { [] } else { [1] }

  <tabs.Tabs
    id="steps"
    class="steps"
    aria-label="Steps"
    items={Step.all}
    selected={state.step}
    disabled={@locked}
    on.select={state.go_to(value)}
  >
    view label(step) { {step.title} }
  </tabs.Tabs>
}
