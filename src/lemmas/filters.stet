// Facts about filtering any list.

proof fn filter_twice<T: Exact>(items: [T], first: fn(T) -> Bool, second: fn(T) -> Bool) {
  claim identical(
    items.filter(first).filter(second),
    items.filter(item => first(item) and second(item)),
  )
}

pub proof fn filters_commute<T: Exact>(items: [T], first: fn(T) -> Bool, second: fn(T) -> Bool) {
  claim identical(items.filter(first).filter(second), items.filter(second).filter(first))

  filter_twice(items, first, second)
  filter_twice(items, second, first)
}
