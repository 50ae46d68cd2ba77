// The rules, as the player reads them.
import widgets/dialog
import widgets/shortcuts
import ./course { Foot }
import ./keys
import ./squares { Swatch }

view HoppingRules() {
  <ul class="rules">
    <Rule from={:left} sign="→" to={:both}>
      "She hops to squares that touch, even at a corner."
    </Rule>
    <Rule from={:left} sign="✕" to={:right}>
      "She can't go straight from one foot to the other."
    </Rule>
    <Rule from={:both} sign="↷" to={:both}>
      "From both feet to both, she can leap straight over one space."
    </Rule>
  </ul>
}

view Rule(from: Foot, sign: Str, to: Foot, children: view()) {
  <li>
    <span class="example" aria-hidden="true">
      <Swatch foot={from}/><b>{sign}</b><Swatch foot={to}/>
    </span>
    <span>children()</span>
  </li>
}

pub view Legend() {
  <aside class="panel legend" aria-label="How she hops">
    <HoppingRules/>
    <p>"Point to aim, and click when the swaying ring is clear of the chalk."</p>
  </aside>
}

pub view Help(on.close) {
  <dialog.Dialog aria-label="How to play" on.close={on.close()}>
    <div class="help">
      <h2 tabindex="-1" autofocus>"How to play"</h2>
      <p>
        "Point and click to toss, or drag a finger and lift it. Let go over the sky to change your mind. "
        "The dot is the first bounce, and the ring is about where the skid will end. "
        "Her arm sways more as she tires, so make each toss count."
      </p>
      <p>
        "Land inside a square to claim the new ground up to it. "
        "A marker that touches a chalk line or misses the squares scores nothing, and if she hops out to it, that ground is lost."
      </p>
      <HoppingRules/>
      <p>
        "Markers stay, and she never steps on a square that one touches. "
        "If she can't get next to your marker, that's a miss, and three misses end the run. "
        "As you aim, orange spots show where she'd land, and an arch shows a leap. "
        "Faded squares are the ones that she can't get to."
      </p>
      <h3>"Playing with friends"</h3>
      <p>
        "Two to four players take turns on one course, with ten tosses each. "
        "Each has her own child, and scores the ground past her own farthest marker. "
        "Anyone's marker is in everyone's way, and anyone may use a detour. Children can share a square."
      </p>
      <p>
        "A marker that touches another child's square is caught. It uses up a toss, but doesn't stay, score or count as a miss. "
        "After three misses a child goes in for dinner, and keeps her score. "
        "The highest score wins, and then the fewest misses. A match doesn't count toward your best."
      </p>
      <p>
        "When a match ends, choose “Play on” to carry on from there, as often as you like. "
        "Everyone keeps her score, and has five tosses and no misses. "
        "A child who went in comes back out where she stood, or back along her hops if a marker has landed there."
      </p>
      <details>
        <summary>"Keys"</summary>
        <shortcuts.Sheet commands={keys.commands}/>
      </details>
      <button class="primary" on.click={on.close()}>"Got it"</button>
    </div>
  </dialog.Dialog>
}
