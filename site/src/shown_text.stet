// A wording's text, set out to be read, or compared with another's.
import extra/diff_view
import extra/prose_diff
import ../../share/words { check_code, paragraphs }

pub view ShownText(text: Str) {
  <div class="motion">
    for i, paragraph in paragraphs(text) key i { <p>{paragraph}</p> }
  </div>
}

pub view CheckCode(text: Str) {
  live code = check_code(text)

  <span class="check-code">"Check code " <code>{@code}</code></span>
}

pub view Changes(before: Str, after: Str) {
  <diff_view.Prose
    class="motion changes"
    before={as_prose(before)}
    after={as_prose(after)}
    whole_text={true}
  />
}

fn as_prose(text: Str) -> List<prose_diff.Paragraph> {
  prose_diff.from_text(paragraphs(text).join("\n"))
}
