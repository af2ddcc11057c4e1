// What a branch's minutes will do, for its secretary to read before saving them.
import ../../share/words { for_showing }
import ./typed_votes { Forecast, MinutesForecast }

// `expected` is none until all of the form has been filled in.
pub view MinutesConsequences(branch_name: Str, expected: MinutesForecast?) {
  <div class="alert primary" role="status">
    if expected is some(filled_in) {
      <ul class="forecast">
        for i, sentence in sentences(branch_name, filled_in) key i { <li>{sentence}</li> }
      </ul>
    } else {
      <p class="forecast">"Fill in the day and every line to see what these minutes will do."</p>
    }
  </div>
}

fn sentences(branch_name: Str, expected: MinutesForecast) -> List<Text> {
  match expected.refusal {
    some(:withdrawn(line)) => ["Line {line} can't be saved, since its wording has been withdrawn."]
    some(:not_counting(line)) => [
      "Line {line} can't be saved, since {branch_name} wasn't then counting toward that wording.",
    ]
    none => expected.endings
      .sorted_by(it => it.first_entry)
      .flat_map(it => ending(branch_name, it.forecast))
  }
}

fn ending(branch_name: Str, forecast: Forecast) -> List<Text> {
  title = "“{forecast.title}”"
  backed = forecast.will_back.map(letter => "wording {letter}") else "no wording"

  // This name comes before a title, so an invisible character in it could reverse the title.
  var said: List<Text> = ["{for_showing(branch_name)} will count toward {backed} of {title}."]
  for (letter, turn) in forecast.turns {
    fate = if turn is :qualifies { "become qualified" } else { "fall short" }
    said.push("Wording {letter} of {title} will {fate}.")
  }

  said
}
