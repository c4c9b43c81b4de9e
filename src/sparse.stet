// Pixels of a frame, of which only those that aren't empty take any room or time.
import ./fractions { Fractions, nothing }
import ./pixel { Pixel }
import ./span { Span }

// A place is a pixel's number in the frame. The two lists are apart because a pair would be padded.
pub type Sparse { pub readonly places: List<u32>, pub readonly pixels: List<Pixel> }
  claim @places.size == @pixels.size
  claim every j in 0..@places.size {
    every i in 0..j { @places[i] < @places[j] }
  }

  // An empty pixel takes no room, however large the frame is.
  claim every pixel in @pixels { not pixel.is_empty() }

pub spec fn Sparse.at(self, place: Int) -> Fractions {
  i = @places.find_where(held => held == place) else return nothing()
  @pixels[i].value()
}

pub spec fn Sparse.is_within(self, region: Span) -> Bool {
  every place in @places { region.start <= place < region.end }
}

pub fn Sparse.new() -> Sparse { Sparse { places: [], pixels: [] } }

pub fn Sparse.push(edit self, place: Size, take pixel: Pixel) {
  proved require every held in @places { held < place }
  claim every other: Int {
    @at(other) == if other == place { pixel.value() } else { (old self).at(other) }
  }

  if pixel.is_empty() { return }
  @places.push(u32(place))
  @pixels.push(pixel)
}

pub fn Sparse.crop(self, region: Span) -> Sparse {
  claim result.is_within(region)
  claim every place in region.start..region.end { result.at(place) == @at(place) }

  first = @places.partition_point(place => place < region.start)
  end = @places.partition_point(place => place < region.end)
  Sparse { places: @places[first..end], pixels: @pixels[first..end] }
}

pub fn Sparse.extend(edit self, next: Sparse) {
  proved require every held in @places {
    every place in next.places { held < place }
  }

  @places.extend(next.places)
  @pixels.extend(next.pixels)
}

// Past the last item comes a place that's in no frame.
spec fn Sparse.place_of(self, i: Int) -> Int {
  if 0 <= i < @places.size { @places[i] } else { 1 << 32 }
}

pub fn Sparse.over(self, back: Sparse) -> Sparse {
  claim every place: Int { result.at(place) == @at(place).over(back.at(place)) }
  claim every place in result.places { @places.has(place) or back.places.has(place) }

  var merged = Sparse.new(), i = 0, j = 0
  room = max(@places.size, back.places.size)
  merged.places.reserve(room)
  merged.pixels.reserve(room)
  while i < @places.size or j < back.places.size {
    invariant every place in merged.places { @places.has(place) or back.places.has(place) }
    invariant every place in merged.places { place < min(@place_of(i), back.place_of(j)) }
    invariant (i == 0 or @places[i - 1] < back.place_of(j))
      and (j == 0 or back.places[j - 1] < @place_of(i))
    invariant every place: Int {
      if place < min(@place_of(i), back.place_of(j)) {
        merged.at(place) == @at(place).over(back.at(place))
      }
    }

    if j == back.places.size or (i < @places.size and @places[i] < back.places[j]) {
      merged.push(@places[i], @pixels[i])
      i += 1
    } else if i == @places.size or back.places[j] < @places[i] {
      merged.push(back.places[j], back.pixels[j])
      j += 1
    } else {
      merged.push(@places[i], @pixels[i].over(back.pixels[j]))
      i += 1
      j += 1
    }
  }

  merged
}
