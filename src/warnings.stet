// Tells the user what a watch leaves out, once for each descriptor or name.
import io
import printf
import ./sample { Descriptor }

// What has had its warning.
pub type Warnings { descriptors: Set<Descriptor> = Set(), names: Set<Text> = Set() }

pub fn Warnings.new() -> Warnings { Warnings {} }

pub fn Warnings.has_named(self, name: Str) -> Bool { @names.has(name) }

// A descriptor can't be examined.
pub fn Warnings.warn_of_problem(edit self, descriptor: Descriptor, problem: io.Error) {
  if @descriptors.has(descriptor) { return }
  Log.line("unserved: leaving out descriptor {descriptor}: {problem}")
  @descriptors.add(descriptor)
}

// A file would be an input, but no pattern of --only matches its name.
pub fn Warnings.warn_of_unmatched(edit self, name: Text) {
  if @has_named(name) { return }

  // The log would quote the name, or cut a long one short.
  io.print_error("unserved: --only leaves out {printf.replace_control_chars(name)}")
  @names.add(name)
}
