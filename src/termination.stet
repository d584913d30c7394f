// Proves that searching and shrinking end. The program never calls this, and a proof of the whole
// project covers it all the same.
//
// `claim terminates` covers all that a function calls, including its callback. So on
// `search.by_property` or `shrink.by_property`, it would have anyone who adds a property prove that
// their drainage routine ends too. Here a list of the terrains that fail stands in for the
// property. Looking in a list always ends, and some list gives the same answers as any property
// does.
import ./noise { Source }
import ./search
import ./shrink
import ./steps { Trail }
import ./terrain { Terrain }

pub fn search_and_shrink(first: Source, tries: Int, failing: [Terrain]) -> Trail? {
  proved require first.fits()
  claim terminates

  var trail = try search.by_property(first, tries, terrain => not failing.has(terrain))
  shrink.by_property(edit trail, terrain => not failing.has(terrain))
  trail
}
