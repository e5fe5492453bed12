// Two copies of a library, a driver that needs the second, and a file that needs neither.
import ./binding_log { Binding, BindingLog, Bindings }
import ./requests { Request }
import ./sample_files { exporting }
import ./snapshot { LoadedFile }

// Their indexes among the files.
pub const first = 0
pub const second = 1
pub const driver = 2
pub const loose = 3

pub data Rivals {
  exported: [Str; 2] = ["f", "f"],
  lookups: Str = "f",            // the driver's
  second_path: Str = "/z.so.2",  // Under an unrelated name, it's a stranger to the first.
  is_guess: Bool = false,        // whether it's only a guess that the driver got the second
}

pub fn Rivals.files(self) -> List<LoadedFile> {
  [
    exporting("/z.so.1", @exported[first]),
    exporting(@second_path, @exported[second]),
    exporting("/driver.so", "", @lookups),
    exporting("/loose.so", ""),
  ]
}

pub fn Rivals.requests(self) -> List<Request> {
  [Request { asker: driver, answer: second, name: "z.so.2", manner: :needed, is_guess: @is_guess }]
}

pub fn bound(asker: Size, target: Size, tag: Text? = none) -> Binding {
  Binding { asker: :file(asker), target: :file(target), tag }
}

// Takes each binding with its name.
pub fn log_of(lines: [(Str, Binding)], binds_now: Bool = true) -> BindingLog {
  var bindings = Bindings()
  for (name, binding) in lines { bindings.get_or_insert(name, []).push(binding) }
  BindingLog { bindings, binds_now }
}
