// Where the payer says that two names on the tab are one person's.
import ../tab/names { Alias }
import ./letter { Fields, Hint, Items, Sheet }
import ./people { PersonSelect, choice_among }
import ./tab_state

pub view Aliases() {
  var name = ""
  var same_as = ""
  var is_refused = false

  fn join() {
    offered = tab_state.still_here
    alias = Alias { name: choice_among(offered, @name), same_as: choice_among(offered, @same_as) }
    @is_refused = tab_state.join(alias) is not none
    if not @is_refused { (@name, @same_as) = ("", "") }
  }

  <Sheet title="Names">
    <Hint>"If someone is on the tab under two names, make them one person."</Hint>
    <Fields>
      <PersonSelect label="This name" people={tab_state.still_here} chosen={edit @name}/>
      <PersonSelect
        label="Is the same person as"
        people={tab_state.still_here}
        chosen={edit @same_as}
      />
      <button class="small" on.click={join()}>"Make them one"</button>
    </Fields>
    if @is_refused {
      <p role="alert" class="danger">"Choose two different names."</p>
    }
    <Items>
      for alias in tab_state.tab.aliases key (alias.name, alias.same_as) {
        words = "{alias.name} is {alias.same_as}"
        <li class="alias">
          <span class="words">{words}</span>
          <button
            class="small ghost"
            aria-label="Take back: {words}"
            on.click={tab_state.part(alias)}
          >
            "Take back"
          </button>
        </li>
      }
    </Items>
  </Sheet>
}
