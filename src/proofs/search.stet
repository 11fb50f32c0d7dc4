// Terms for the proofs that each placement may be fitted.
part of search

// It may be fitted on one of these stacks, and it has its own miss.
spec fn is_placed(job: Job, placement: StemPlacement, choices: [Stack]) -> Bool {
  stem = job.truck.stems.get(placement.stem) else return false
  stem.count >= 1
    and (stem.can_flip or not placement.is_flipped)
    and steerer_holds(job.frame, stem, placement.spacer_height)
    and (any stack in choices { stack.height == placement.spacer_height })
    and squared_hands_miss(job, stem, placement.is_flipped, placement.spacer_height) returns _
    and placement.squared_miss
      == squared_hands_miss(job, stem, placement.is_flipped, placement.spacer_height)
}

// It may be fitted, and it has its own miss.
spec fn is_seated(job: Job, placement: PostPlacement) -> Bool {
  post = job.truck.posts.get(placement.post) else return false
  seat = Seat { post, insertion: placement.insertion, slide: placement.slide }
  allows_seat(job, seat)
    and saddle_miss(job, seat) returns _
    and placement.miss == saddle_miss(job, seat)
}
