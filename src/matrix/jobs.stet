// A job is a set of axis names and values, and nothing else.
pub module

import ./values { Value }

pub data Setting { axis: Text, value: Value }

Setting is Ordered

// The settings are sorted, so that `==` doesn't depend on the order that they were given in.
pub type Job { pub readonly settings: List<Setting> }

Job is Equal
Job is Ordered

pub fn Job.new(settings: [Setting]) -> Job {
  claim is_permutation(result.settings, settings)

  Job { settings: settings.sorted() }
}

// Two jobs are the same just when they have the same settings, in any order.
pub proof fn identity_is_the_settings(first: [Setting], second: [Setting]) {
  claim (Job(first) == Job(second)) == is_permutation(first, second)

  if is_permutation(first, second) {
    permutation_sorted(first.sorted(), second.sorted(), (a, b) => a < b)
  }
}

pub fn Job.filter(self, keeps: fn(Setting) -> Bool) -> Job {
  Job { settings: @settings.filter(keeps) }
}

pub fn Job.text(self) -> Text {
  @settings.map(each => "{values.quote_if_needed(each.axis)}={each.value.text}").join(" ")
}

test "a job is the same whatever the order of its settings" {
  os = Setting { axis: "os", value: values.scalar("linux") }
  compiler = Setting { axis: "compiler", value: values.scalar("gcc 13") }
  expect Job([os, compiler]) == Job([compiler, os])
  expect Job([os, compiler]) != Job([os])
  expect Job([os, compiler]).text() == `compiler="gcc 13" os=linux`
}

test "a name or a value can't pass for more of a job's text" {
  expect Job([Setting { axis: "a=1 b", value: values.scalar("c=2") }]).text() == `"a=1 b"="c=2"`
}
