// A plain model of a fleet's times, which shares no code with the tool's.
import /src/devices { Device }
import /src/helpers { plain_seconds }
import ./drawn_logs { Attempt, log_of }
import ./printed { Section, only_section }
import ./tool { small_buffer, tune }

// The section that these lines give if none of them names a unit.
pub fn as_one_device(options: Str, tried: [Attempt]) -> Section {
  only_section(
    tune(options, log_of(tried.map(one => Attempt { ..one, unit: "soil" })), small_buffer)
  )
}

// Each unit's parameters, which come from a run that has no units.
pub fn plain_models(options: Str, tried: [Attempt]) -> Map<Text, List<F64>> {
  pooled = as_one_device(options, tried).parameters()
  var models = Map<Text, List<F64>>()
  for unit, own in tried.group_by(one => one.unit) {
    models[unit] = if own.size >= 10 { as_one_device(options, own).parameters() } else { pooled }
  }

  models
}

// The mean and the slowest time in seconds, for units with these parameters.
pub fn plain_times(
  models: Map<Text, List<F64>>,
  device: Device,
  patch_bytes: Int,
  bytes: Int,
) -> (F64, F64) {
  times = models.map((_, values) => plain_seconds(values, device, patch_bytes, bytes))
  (times.sum() / F64(times.size), times.max() else panic("there's a unit"))
}

// The parameters that a plain time came from were printed to six digits.
pub fn agrees(shown: F64, plain: F64) -> Bool { (shown - plain).abs() <= 0.00051 + 1e-4 * plain }
