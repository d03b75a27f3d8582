// What one short turn of an analysis came to. Between turns, a result can be sent or the call
// ended.
pub type Progress<T> = working | found(T) | finished

pub fn Progress.map<T, U>(take self, convert: fn(take T) -> U) -> Progress<U> {
  match take self {
    :working => :working
    :found(value) => :found(convert(value))
    :finished => :finished
  }
}
