// Where unfilled notes or leftovers start, and the order in which Tab visits those places.
part of song

// Returns the first unfilled note or leftover of each phrase that has any, in order.
fn Song.loose_ends(self) -> List<Place> {
  claim every place: Place { result.has(place) == @is_loose_end(place) }
  claim every j in 0..result.size {
    every i in 0..j { result[i] < result[j] }
  }

  var places = List<Place>()
  for verse, each in @verses {
    for index, phrase in each.phrases {
      invariant every place: Place {
        places.has(place)
          == (@is_loose_end(place)
            and (place.verse < verse or (place.verse == verse and place.spot.phrase < index)))
      }

      if phrase.lyrics.size == phrase.note_count() { continue }
      offset = min(phrase.lyrics.size, phrase.note_count())
      places.push(Place { verse, spot: Spot { phrase: index, offset } })
    }
  }

  places
}

// Returns whether one place comes before another. The refrains come ahead of the verses' own words.
pub fn Song.is_ahead(self, place: Place, other: Place) -> Bool {
  (is_shared, is_other_shared) = (@refrain_at(place) is not none, @refrain_at(other) is not none)
  if is_shared == is_other_shared { place < other } else { is_shared }
}

// Puts the refrains' places first, and keeps only one verse's copy of them.
fn Song.in_visiting_order(self, places: [Place], verse: Size) -> List<Place> {
  proved require every each in places { @is_loose_end(each) }
  proved require every j in 0..places.size {
    every i in 0..j { places[i] < places[j] }
  }

  claim every place: Place {
    result.has(place) == (places.has(place) and @is_visited(place, verse))
  }

  claim every j in 0..result.size {
    every i in 0..j { @is_ahead(result[i], result[j]) }
  }

  shared = places.filter(each => each.verse == verse and @refrain_at(each) is not none)
  own = places.filter(each => @refrain_at(each) is none)
  prove every j in 0..shared.size {
    every i in 0..j { shared[i] < shared[j] }
  }

  prove every j in 0..own.size {
    every i in 0..j { own[i] < own[j] }
  }

  shared + own
}

// Returns the first loose end after `place`, or else starts again from the top of the song.
pub fn Song.loose_end_after(self, place: Place) -> Place? {
  require place.verse < @verses.size and place.spot.phrase < @verses[place.verse].phrases.size
  claim (result is none) == every verse in @verses { verse.is_complete() }
  claim if result is some(next) {
    @is_visited(next, place.verse) and every other: Place {
      if @is_visited(other, place.verse) {
        if @is_ahead(place, other) {
          @is_ahead(place, next) and not @is_ahead(other, next)
        } else {
          @is_ahead(place, next) or not @is_ahead(other, next)
        }
      }
    }
  }

  places = @loose_ends()
  prove every index, each in @verses {
    each.is_complete() == not places.any(end => end.verse == index)
  } by {
    complete_phrases(each.value)
    prove every at, phrase in each.phrases {
      spec offset = min(phrase.lyrics.size, phrase.end - phrase.start)
      places.has(Place { verse: index, spot: Spot { phrase: at, offset } })
        == (phrase.lyrics.size != phrase.end - phrase.start)
    }
  }

  visited = @in_visiting_order(places, place.verse)
  prove every end in places { visited.has(@place_in(place.verse, end)) } by {
    loose_end_is_shared(self, end, place.verse)
  }

  visited.first_where(each => @is_ahead(place, each)) else visited.first()
}
