// What one short turn of an analysis came to. Between turns, a result can be sent or the call
// ended.
pub type Progress<T> = working | found(T) | finished
