import extra/code_view
import widgets/tabs
import ../rules/budget { Budget }
import ../sheet/caveat { Caveat }
import ../sheet/write_up { as_latex, as_prose }
import ../state

table Format | label: Str {
  prose      | "In words"
  latex      | "LaTeX"
}

pub view WriteUpPanel(budget: Budget, caveats: [Caveat]) {
  var format = Format.prose
  live text = match @format {
    :prose => as_prose(state.current, budget, caveats)
    :latex => as_latex(state.current, budget, caveats)
  }

  <section class="panel">
    <header>
      <h2>"Write it up"</h2>
      <tabs.Tabs
        id="write-up"
        aria-label="Format"
        items={Format.all}
        selected={@format}
        on.select={@format = value}
      >
        view label(choice) { {choice.label} }
      </tabs.Tabs>
    </header>
    <tabs.Panel id="write-up">
      <code_view.Code
        text={@text}
        language={if @format == :latex { "latex" } else { "text" }}
        line_numbers={false}
        wrap={true}
      />
    </tabs.Panel>
  </section>
}
