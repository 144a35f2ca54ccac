// The control for the site's limit on lines, and for a sign's.
import ../rules/line_limit { LineCount, LineLimit, max_lines }

const limits =
  List.filled_by(max_lines, i => LineLimit.at_most(LineCount(i + 1))) + [LineLimit.unlimited]

fn label_of(limit: LineLimit) -> Text {
  match limit {
    :at_most(count) => "{count}"
    :unlimited => "No limit"
  }
}

// A sign's field is given the `site` limit, and there none means that the sign follows it.
pub view LimitField(limit: LineLimit?, site: LineLimit? = none, on.pick: LineLimit?) {
  <label class="limit">
    "Lines per face"
    <select
      aria-label="Lines per face"
      value={limit.map(label_of) else "site"}
      on.change={on.pick(limits.first_where(each => label_of(each) == value))}
    >
      if site is some(followed) {
        <option value="site">"Same as the site ({label_of(followed).lower_ascii()})"</option>
      }
      for i, each in limits key i { <option value={label_of(each)}>{label_of(each)}</option> }
    </select>
  </label>
}
