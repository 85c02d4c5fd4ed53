test "however attempts overlap, a failure shows at once, and only a later attempt clears it" {
  succeeded = [each(true, false), each(true, false), each(true, false)]
  endings = each([0, 1, 2], [0, 2, 1], [1, 0, 2], [1, 2, 0], [2, 0, 1], [2, 1, 0])
  var attempts = Attempts.new()
  numbers = [attempts.begin(), attempts.begin(), attempts.begin()]
  for at in endings {
    if succeeded[at] {
      attempts.note_success(numbers[at])
    } else {
      attempts.note_failure(numbers[at])
      expect attempts.has_failed()
    }
  }

  if not succeeded[2] { expect attempts.has_failed() }
  if succeeded[2] and endings[2] == 2 { expect not attempts.has_failed() }
}
