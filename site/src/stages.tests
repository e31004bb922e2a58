fn stage_at(minute: Int) -> Stage? {
  stage_of(
    Use { party: 0, course: 0, count: 4, plated: 5, served: 10, cleared: 25, washed: 40 },
    minute,
  )
}

expect stage_at(each(4, 40)) is none
expect stage_at(each(5, 9)) == :plating
expect stage_at(each(10, 24)) == :at_table
expect stage_at(each(25, 39)) == :washing
