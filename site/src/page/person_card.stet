// A card in someone's color, with an amount and the lines that make it up.
import ../rules/charges { Person }
import ./people { Face, hue_of }

// A line `is_credit` if it's in the person's favor.
pub data CardLine { label: Text, detail: Text, figure: Text, is_credit: Bool }

pub view Cards(children: view()) {
  <div class="cards">children()</div>
}

// Its children go in its footer.
pub view PersonCard(
  person: Str,
  people: [Person],
  standing: Str = "",
  figure: Str,
  lines: [CardLine],
  notes: [Text] = [],
  children: view(),
) {
  <article class="share tinted" aria-label={person} style.--hue={hue_of(person, people)}>
    <header>
      <Face person={person} people={people}/>
      <h3>{person}</h3>
      if not standing.is_empty() { <span class="standing">{standing}</span> }
      <b class="owed">{figure}</b>
    </header>
    <dl>
      for at, line in lines key at {
        <div class.saving={line.is_credit}>
          <dt>
            {line.label} if not line.detail.is_empty() { " " <small>"({line.detail})"</small> }
          </dt>
          <dd>{line.figure}</dd>
        </div>
      }
    </dl>
    for at, note in notes key at { <p class="spared">{note}</p> }
    <footer>children()</footer>
  </article>
}
