// A drawing of a machine's life, from its sale until today or the last end date.
import locale
import time { Date }
import ../../src/coverage { Coverage }
import ../../src/machine_details { MachineDetails }
import ./typed_text { isolated }
import ./wording

// The days that the drawing has room for, including both ends.
data Scale { first: Date, last: Date }

// How much of the width the days from `first` through `last` take, in percent.
fn Scale.width(self, first: Date, last: Date) -> F64 {
  100.0 * F64(last.day_number() + 1 - first.day_number())
    / F64(@last.day_number() + 1 - @first.day_number())
}

fn Scale.end_of(self, day: Date) -> F64 { @width(@first, day) }
fn Scale.start_of(self, day: Date) -> F64 { @end_of(day) - @width(day, day) }

fn scale_for(machine: MachineDetails) -> Scale {
  latest_end = max(machine.coverage.parts.ends_on, machine.coverage.labor.ends_on)
  Scale {
    first: machine.sale.sold_on,
    last: max(max(machine.sale.sold_on, machine.today), latest_end),
  }
}

pub view Timeline(machine: MachineDetails) {
  live scale = scale_for(machine)

  <figure class="card timeline" aria-label="A timeline of the dates on this page">
    <div class="lanes">
      <div class="today-lane">
        <div class="today" style.left="{@scale.start_of(machine.today)}%"><span>"Today"</span></div>
      </div>
      <CoverageLane title="Parts" coverage={machine.coverage.parts} scale={@scale}/>
      <CoverageLane title="Labor" coverage={machine.coverage.labor} scale={@scale}/>
      <RepairLane machine={machine} scale={@scale}/>
    </div>
    <div class="axis">
      <span>{locale.date(@scale.first)}</span><span>{locale.date(@scale.last)}</span>
    </div>
    <figcaption>
      <span><i class="bought"></i>"Warranty as sold"</span>
      <span><i class="added-back"></i>"Days added back"</span>
      <span><i class="stay"></i>"In the workshop"</span>
      <span><i class="report"></i>"Fault reported"</span>
    </figcaption>
  </figure>
}

view CoverageLane(title: Str, coverage: Coverage, scale: Scale) {
  live bought = scale.end_of(coverage.original_end)

  <span>{title}</span>
  <div class="lane">
    if coverage.months > 0 {
      <div
        class="bought"
        style.width="{@bought}%"
        data-tip="As sold, through {locale.date(coverage.original_end)}"
      ></div>
    }
    if coverage.ends_on > coverage.original_end {
      <div
        class="added-back"
        style.left="{@bought}%"
        style.width="{scale.end_of(coverage.ends_on) - @bought}%"
        data-tip="Extended through {locale.date(coverage.ends_on)}"
      ></div>
    }
  </div>
}

view RepairLane(machine: MachineDetails, scale: Scale) {
  <span>"Repairs"</span>
  <div class="lane">
    for judged in machine.faults {
      for stay in judged.fault.stays {
        <div
          class="stay"
          style.left="{scale.start_of(stay.arrived_on)}%"
          style.width="{scale.width(stay.arrived_on, stay.left_on else machine.today)}%"
          data-tip="Workshop {wording.stay_dates(stay)}"
        ></div>
      }
      <div
        class="report"
        style.left="{scale.start_of(judged.fault.reported_on)}%"
        data-tip="{locale.date(judged.fault.reported_on)}: {isolated(judged.fault.description)}"
      ></div>
    }
  </div>
}
