import ./rules/layout
import ./rules/round { Round }
import ./stage { Stage }

var current = Round(layout.design(:goggles, 1), none)

view Page() {
  <main class="flow">
    <Stage
      round={@current}
      fitting={:goggles}
      on.pick={@current.toggle(value) catch :none_left {}}
    />
  </main>
}
