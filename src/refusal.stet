// Why a request was refused. The client gets `ERR`, the case's name and the hint.
pub table Refusal | hint: Str {
  unknown         | "there is no such command"
  malformed       | "an argument is missing or badly written"
  name_taken      | "somebody has already dialed in under that name"
}
