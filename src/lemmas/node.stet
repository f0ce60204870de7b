// Why an answer is in an order in which the asker can take it.
part of node

proof fn the_rest_can_follow(log: [Frozen<Edit>], theirs: Version) {
  require is_in_order(log)
  claim can_follow(lacked_by(log, theirs), theirs)

  if log.last() is some(newest) {
    older = log[..log.size - 1]
    the_rest_can_follow(older, theirs)
  }
}
