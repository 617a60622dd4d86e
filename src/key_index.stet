// Which object a key names, as the catalog lists it or with other padding.
import ./catalog { ObjectId }
import ./designation { Key }
import ./padding { has_opening_zero, plain_unpadded, unpadded, unpadding_is_final }

// A key allows padding unless all of its spellings need their exact zeros, as "BD+00 16" does.
pub data Listing { object: ObjectId, allows_padding: Bool }

// The objects that ignoring padding leads to.
type Candidates = nothing | one(ObjectId) | several

fn Candidates.including(self, object: ObjectId) -> Candidates {
  if self is :nothing or self == :one(object) { :one(object) } else { :several }
}

// Most keys have no padding, and are found in `listings` by their unpadded form too. So `padded`
// only has to hold the candidates that the other keys give.
pub type KeyIndex {
  pub readonly listings: Map<Key, Listing>,
  padded: Map<Key, Candidates>,  // by unpadded key
}
  claim has_each_padded_key(@padded, @listings)
  claim has_only_listed_objects(@padded, @listings)

spec fn has_each_padded_key(padded: Map<Key, Candidates>, listings: Map<Key, Listing>) -> Bool {
  every key, listing in listings {
    if listing.allows_padding and plain_unpadded(key) != key {
      padded.get(plain_unpadded(key)) is some(found)
        and (found is :several or found == :one(listing.object))
    }
  }
}

spec fn has_only_listed_objects(padded: Map<Key, Candidates>, listings: Map<Key, Listing>) -> Bool {
  every short, found in padded {
    match found {
      :nothing => false
      :one(object) => any key, listing in listings {
        leads_to(short, key, listing) and listing.object == object
      }
      :several => any a, first in listings {
        leads_to(short, a, first) and any b, second in listings {
          leads_to(short, b, second) and first.object != second.object
        }
      }
    }
  }
}

// Whether ignoring padding leads from an unpadded key to a listed one.
spec fn leads_to(short: [u8], listed: [u8], listing: Listing) -> Bool {
  listing.allows_padding and plain_unpadded(listed) == short
}

// Ignoring padding leads from an unpadded key to this object, and to no other.
pub spec fn KeyIndex.leads_only_to(self, short: [u8], object: ObjectId) -> Bool {
  (any key, listing in @listings { leads_to(short, key, listing) and listing.object == object })
    and every key, listing in @listings {
      if leads_to(short, key, listing) { listing.object == object }
    }
}

pub fn KeyIndex.new() -> KeyIndex { KeyIndex { listings: Map(), padded: Map() } }

// The object that lists this key, zeros and all.
pub fn KeyIndex.listed_object(self, key: Key) -> ObjectId? { @listings.get(key)?.object }

// An object can list a key again, in another spelling. One that allows padding is enough.
pub fn KeyIndex.add(edit self, take key: Key, object: ObjectId, allows_padding: Bool) {
  proved require @listed_object(key) is none or @listed_object(key) == object

  if allows_padding and has_opening_zero(key) {
    edit candidates = @padded.get_or_insert(unpadded(key), :nothing)
    candidates = candidates.including(object)
  }

  edit listing = @listings.get_or_insert(key, Listing { object, allows_padding })
  if allows_padding { listing.allows_padding = true }
}

// A key that isn't listed names an object if ignoring its padding leaves just that one.
pub fn KeyIndex.object_named(self, key: Key) -> ObjectId? {
  if @listed_object(key) is some(object) { return object }
  short = unpadded(key)
  proof unpadding_is_final(key)
  var candidates = @padded.get(short) else :nothing
  if @listings.get(short) is some(listing) and listing.allows_padding {
    candidates = candidates.including(listing.object)
  }

  if candidates is :one(object) { object } else { none }
}
