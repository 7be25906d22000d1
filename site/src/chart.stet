// Draws the expected failures as they climb toward the threshold, with a dot for each reply.
import locale
import ../../share/verdict { Expected }
import ../../src/results { Step, Timeline }
import ./words

// Turns times and numbers of failures into percentages of the plot, from its top left corner.
data Scale { start: Moment, end: Moment, top: F64 }

fn scale_for(timeline: Timeline, threshold: Expected) -> Scale {
  highest = timeline.steps.last()?.expected else 0.0
  top = 1.25 * (if highest > F64(threshold) { highest } else { F64(threshold) })
  Scale { start: timeline.start, end: max(timeline.end, timeline.start + 1h), top }
}

fn Scale.x(self, at: Moment) -> F64 {
  (100.0 * (at - @start).float_seconds() / (@end - @start).float_seconds()).clamp(0.0, 100.0)
    .round_to(1)
}

fn Scale.y(self, expected: F64) -> F64 { (100.0 - 100.0 * expected / @top).round_to(1) }

fn Scale.staircase(self, steps: [Step]) -> Text {
  "M0 100 {steps.map(step => "H{@x(step.at)} V{@y(step.expected)}").join(" ")} H100"
}

pub view Chart(timeline: Timeline, threshold: Expected) {
  live scale = scale_for(timeline, threshold)
  live line = @scale.staircase(timeline.steps)

  <figure>
    <div class="plot" role="img" aria-label="Expected failures after each reply">
      <svg viewBox="0 0 100 100" preserveAspectRatio="none">
        <path class="area" d="{@line} V100 Z"/>
        <path class="line" d={@line}/>
      </svg>
      <div class="goal" style.top="{@scale.y(F64(threshold))}%">
        <small>"Threshold: {words.threshold(threshold)}"</small>
      </div>
      for i, step in timeline.steps key i {
        <span
          class="dot"
          class.recurrence={step.usage.failures > 0}
          style.left="{@scale.x(step.at)}%"
          style.top="{@scale.y(step.expected)}%"
          data-tip={describe(step)}
        ></span>
      }
    </div>
    <figcaption>
      <span>{locale.moment_date(timeline.start, :month_and_day)}</span>
      <span>"Expected failures, reply by reply"</span>
      <span>{locale.moment_date(timeline.end, :month_and_day)}</span>
    </figcaption>
  </figure>
  <details>
    <summary>"List the replies"</summary>
    <ol>
      for i, step in timeline.steps key i {
        <li class.danger={step.usage.failures > 0}>{describe(step)}</li>
      }
    </ol>
  </details>
}

fn describe(step: Step) -> Text {
  "{locale.moment_date(step.at, :month_and_day)}: {words.usage(step.usage)}"
}
