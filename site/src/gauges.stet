// The figures under the picture.
import ./advice
import ./butter
import ./kitchen

const thermometer_top: F32 = 28

pub view Gauges() {
  <dl class="gauges">
    <Thermometer/>
    <Scales/>
  </dl>
}

view Thermometer() {
  live celsius = kitchen.now.pastry.celsius
  live temper = butter.temper(@celsius)
  live percent = (@celsius / thermometer_top * 100).to_int_clamped(0, 100)

  <div id="butter">
    <dt>
      if kitchen.now.is_baked() { "Butter went in at" } else { "Butter" }
    </dt>
    <dd class="figure {@temper.name}">{butter.reading(@celsius)}</dd>
    <dd class="thermometer" aria-hidden="true"><span style.left="{@percent}%"></span></dd>
  </div>
}

// These are counted afresh, so that anyone can watch the totals hold.
view Scales() {
  live in_sheets = kitchen.now.pastry.block.count(:butter)
  live mixed = kitchen.now.pastry.block.count(:mixed)
  live dough = kitchen.now.pastry.block.count(:dough)

  <div id="specks">
    <dt>"Specks"</dt>
    <dd class="figure">
      "{(@in_sheets + @mixed).with_commas()} butter, {@dough.with_commas()} dough"
    </dd>
    <dd>"{@mixed.with_commas()} of the butter mixed in"</dd>
  </div>
}

// These stand in the picture, around the chart, under the probe's bar of it and under the loupe.
pub view Labels() {
  live percent = kitchen.now.probe_across() * 100

  <ChartLabels/>
  <p id="layers" style.--across="{@percent}cqw">{advice.layers_here(kitchen.now, kitchen.chart)}</p>
  <p id="loupe">
    if kitchen.now.is_baked() { "Before baking" } else { "Specks and bonds" }
  </p>
}

view ChartLabels() {
  live percent = kitchen.now.left_end_across() * 100

  <p id="chart">
    "Layers along the pastry"
    if kitchen.chart.has_red() { ". " <b>"Red is lost or broken."</b> }
  </p>
  <p id="scale" style.--across="{@percent}cqw">
    <span>{kitchen.chart.top().with_commas()}</span>
    <span>"0"</span>
  </p>
}
