import widgets/dialog
import widgets/shortcuts
import ./keys
import ./score

pub view Help(on.close) {
  <dialog.Dialog class="help" aria-label="The rules" on.close={on.close()}>
    <h2 tabindex="-1" autofocus>"Keep a shelf for a week"</h2>
    <p>
      <strong>"Pack. "</strong>
      "Drag the shopping onto the shelf. Turn a chosen item by its yellow knob, or with the wheel."
    </p>
    <p>
      <strong>"Show every label. "</strong>
      "A label is a white strip with five dots, and three must be green for it to count as seen. "
      "Sight lines can pass over low things, so tall ones do best at the back."
    </p>
    <p>
      <strong>"Save some turning. "</strong>
      "\"Face the door\", or F, is free, and turns each hidden label on the shelf straight to the door. "
      "Food that's in sight keeps its angle, and so does a box with no room to turn where it stands."
    </p>
    <p>
      <strong>"Clear a lane for dinner. "</strong>
      "Food that's due tonight is eaten only if it's seen and can slide straight out."
    </p>
    <p>
      <strong>"Close the door. "</strong>
      "Hidden food grows a coat of fur each night, and walks out with its third. "
      "You start with {score.full_marks} points. A coat of fur costs {score.fur_cost}, "
      "a missed dinner {score.missed_dinner_cost}, and food that walks out or is left in a bag {score.loss_cost}."
    </p>
    <p>
      <strong>"Stuck? "</strong>
      "Hint is free, and makes one good move. \"Show me how\" plans the whole shelf: "
      "take each item to its dashed outline, where it snaps into place, or press \"Do it for me\". "
      "A day with a plan counts as helped, and a week with such a day sets no best score."
    </p>
    <details>
      <summary>"Playing by keyboard"</summary>
      <p>
        "Choose an item with Tab. Enter or Space lifts it over the other food, and sets it down. "
        "While it's lifted, it snaps to its outline."
      </p>
      <shortcuts.Sheet commands={keys.commands}/>
    </details>
    <button class="primary" on.click={on.close()}>"Back to the fridge"</button>
  </dialog.Dialog>
}
