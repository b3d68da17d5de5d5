type Step = fetch(u8, Bool) | next_hit

test "it agrees with a Map that's cleared for each hit" (steps: List<Step>) {
  var log = ReadLog(steps.size), model = Map<(u8, Bool), Size>()
  for start, step in steps {
    :fetch(address, is_wide) = step else {
      log.start_hit()
      model.clear()
      continue
    }

    span = Span { address, size: if is_wide { 8 } else { 4 } }
    match log.look_up(span) {
      :found(earlier) => expect model.get((address, is_wide)) == earlier
      :full => expect false
      :vacant(vacancy) => {
        expect not model.has((address, is_wide))
        log.add(vacancy, span, start)
        model[(address, is_wide)] = start
      }
    }
  }
}
