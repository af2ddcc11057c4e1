// Asks whether a branch's meeting took a new vote after one that's already recorded for that day.
import ./typed_votes { Forecast, Overridden }

// This draws nothing if no entry would be overridden. A tick sends the entry's number as
// `taken_after`, so it's no answer to a question about another.
pub view OrderQuestion(forecast: Forecast) {
  Overridden { letter, vote: earlier } = forecast.overridden else return
  motion = if earlier.purpose is :rescind { "the motion to rescind wording" } else { "wording" }

  <div class="alert warning order-question" role="status">
    <p>
      "This would override a vote that your branch has already recorded for that day, since the one "
      "that's entered last counts."
    </p>
    <label>
      <input type="checkbox" key={earlier.entry} name="taken_after" value={earlier.entry} required/>
      "Our meeting took the new vote after it carried {motion} {letter} of “{forecast.title}”, {earlier.in_favour}–{earlier.against}."
    </label>
    <p>"If it didn't, strike out the later entries, and enter them all in order."</p>
  </div>
}
