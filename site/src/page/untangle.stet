// The second step, which has the board, and beside it the questions that are still open.
import icons { Icon }
import ../lunch/question { Blank, Outcome, Question }
import ./amount_form { AmountForm }
import ./board { Board }
import ./state
import ./tally { Tally }

pub view Untangle() {
  <div class="untangle">
    <aside id="questions" aria-labelledby="questions-title" tabindex="-1">
      <Tally lunch={state.today}/>
      <h2 id="questions-title" aria-live="polite">
        if state.to_ask.is_empty() {
          "No questions left"
        } else {
          {state.to_ask.size.with_noun("question", "questions")}
        }
      </h2>
      for asked in state.to_ask { <QuestionCard asked={asked}/> }
      <p class="reminder">
        <Icon name={icons.package_x}/>
        <span>
          "A receipt can't tell what was in the bag. Mark any line that never arrived, or open one to change it."
        </span>
      </p>
    </aside>
    <Board/>
  </div>
}

view QuestionCard(asked: Question) {
  <section class="question" aria-label={asked.text}>
    <h3>{asked.topic.title}</h3>
    <p>{asked.text}</p>
    <div class="choices">
      if asked.blank is some(blank) {
        <AmountForm label={blank_label(blank)} on.enter={state.decide(blank.filled(value))}/>
      }
      for at, choice in asked.choices key at {
        <button class="small" on.click={follow(choice.outcome)}>{choice.label}</button>
      }
    </div>
  </section>
}

fn blank_label(blank: Blank) -> Text {
  match blank {
    :separate_price(name) => "Price of {name}"
    :limit(_) => "Price of what was asked for"
  }
}

fn follow(outcome: Outcome) {
  match outcome {
    :decide(decision) => state.decide(decision)
    :open_paste => state.go_to(:paste)
    :open_item(_) | :open_deal(_) => {}
  }
}
