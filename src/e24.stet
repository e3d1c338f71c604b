// The E24 series of preferred resistances.
import ./rise { NominalOhms }

const first_decade = [
  10, 11, 12, 13, 15, 16, 18, 20, 22, 24, 27, 30, 33, 36, 39, 43, 47, 51, 56, 62, 68, 75, 82, 91,
]

// From 10 Ω to 10 MΩ, in order. They're multiplied as integers, so that each is the very float that
// a user would get by typing it.
pub const values: List<NominalOhms> = List.filled_by(6 * 24 + 1, index => {
  NominalOhms(F64(first_decade[index % 24] * 10.pow(index / 24)))
})

// Splits some of the values into runs of neighbors, and returns the first and last of each.
pub fn runs(chosen: [NominalOhms]) -> List<(NominalOhms, NominalOhms)> {
  values
    .split_where(value => not chosen.has(value))
    .filter_map(run => (try run.first(), try run.last()))
}
