// The page's state: what the developer has pasted and chosen, and all that follows from it.
import json { Json }
import storage
import ./example
import ./listing
import ./renames { Corrections }
import ./review { Review }
import ./sizes { Bytes }

pub data Listings is Json { previous: Text, latest: Text }

data Choices is Json { limit: Bytes = example.limit, corrections: Corrections = Corrections {} }

pub const example_listings = Listings { previous: example.previous, latest: example.latest }

// The listings can be large and seldom change, so they're saved apart from the choices.
live saved_listings = storage.slot("listings", example_listings, from_text: readable_listings)
live saved_choices = storage.slot("choices", Choices {})

pub live listings = @saved_listings.value
pub live limit = @saved_choices.value.limit
live corrections = @saved_choices.value.corrections

live previous_build = listing.parse(@listings.previous) catch _ {
  panic("saved listings are readable")
}

live latest_build = listing.parse(@listings.latest) catch _ { panic("saved listings are readable") }
pub live review = Review(@previous_build, @latest_build, @corrections)

// What's saved may have been written by hand, or by another version of the page.
fn readable_listings(saved: Str) -> Listings? {
  found = try json.try_decode<Listings>(saved)
  _ = (listing.parse(found.previous), listing.parse(found.latest)) catch _ { return none }
  found
}

pub fn set_limit(bytes: Bytes) { @saved_choices.change(it => it.limit = bytes) }
