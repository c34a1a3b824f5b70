// What a folder typically holds, judged by the names of everything below it.
import ./dates
import ./words { is_number, words_of }

pub type Percent = Int where 0 <= it <= 100

pub type Feature = extension(Text) | word(Text) | subfolder(Text)

// Rarer features, such as the names of single clients, say little about a folder.
const features_kept = 40

// A weight for each feature, as a vector of length 1. It's empty if nothing is known.
// `nested` is the fraction of the files that are in named subfolders.
pub type Contents { weights: Map<Feature, F64>, nested: F64 }

pub fn Contents.new() -> Contents { Contents { weights: Map(), nested: 0.0 } }

fn Contents.of(weights: Map<Feature, F64>, nested: F64) -> Contents {
  ranked = weights.entry_list().sorted_by(entry => -entry.value)
  kept = ranked.first_items(features_kept)
  var squares = 0.0
  for entry in kept { squares += entry.value * entry.value }
  Contents { weights: Map.of(kept, entry => (entry.key, entry.value / squares.sqrt())), nested }
}

// Returns what's typical of all of these, with the same weight for each.
pub fn average(all: [Contents]) -> Contents {
  known = all.filter(each => not each.weights.is_empty())
  var total = Map<Feature, F64>(), nested = 0.0
  for each in known {
    nested += each.nested / F64(known.size)
    for feature, weight in each.weights { total.get_or_insert(feature, 0.0) += weight }
  }

  Contents.of(total, nested)
}

// Returns none if either is empty, since that's no evidence for or against.
pub fn Contents.likeness(self, other: Contents) -> Percent? {
  if @weights.is_empty() or other.weights.is_empty() { return none }
  var cosine = 0.0
  for feature, weight in @weights {
    if other.weights.get(feature) is some(other_weight) { cosine += weight * other_weight }
  }

  // "Finance" may hold little but invoices, and then only this tells it from "Invoices".
  same_shape = 1.0 - 0.3 * (@nested - other.nested).abs()
  (cosine * same_shape * 100.0).round().to_int(0, 100) else panic("both vectors have length 1")
}

// Dates and serial numbers differ from file to file, and `branch_words` from branch to branch.
pub fn features_of(file_name: Str, branch_words: [Text]) -> List<Feature> {
  (stem, extension) = file_name.cut_last('.')
  var features = List<Feature>()
  if extension is some(text) { features.push(:extension(text.lower_ascii())) }
  for word in words_of(stem) {
    if is_number(word) or dates.month_named(word) is not none or branch_words.has(word) { continue }

    features.push_unique(:word(word))
  }

  features
}

// Counts what's below one folder.
pub type FeatureCounts { counts: Map<Feature, Int>, files: Int, nested_files: Int, subfolders: Int }

pub fn FeatureCounts.new() -> FeatureCounts {
  FeatureCounts { counts: Map(), files: 0, nested_files: 0, subfolders: 0 }
}

pub fn FeatureCounts.add_file(edit self, features: [Feature]) {
  @files += 1
  for feature in features { @counts.increment(feature) }
}

// `key` is empty for a year or a month, whose files count as this folder's own.
pub fn FeatureCounts.add_subfolder(edit self, key: Str, below: FeatureCounts) {
  @files += below.files
  @subfolders += below.subfolders
  @nested_files += if key.is_empty() { below.nested_files } else { below.files }
  for feature, count in below.counts { @counts.get_or_insert(feature, 0) += count }
  if key.is_empty() { return }

  // Its name weighs as much as it and the files in it, so a small local subfolder changes little.
  @subfolders += 1
  @counts.get_or_insert(:subfolder(key), 0) += 1 + below.files
}

pub fn FeatureCounts.contents(self) -> Contents {
  var weights = Map<Feature, F64>()
  for feature, count in @counts {
    weights[feature] = match feature {
      :word(_) => F64(count) / F64(@files)
      :extension(_) => 0.5 * F64(count) / F64(@files)  // All sorts of folders hold PDFs.
      :subfolder(_) => 0.5 * F64(count) / F64(@files + @subfolders)  // It may be renamed too.
    }
  }

  Contents.of(weights, if @files == 0 { 1.0 } else { F64(@nested_files) / F64(@files) })
}
