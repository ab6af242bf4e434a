// The routes for the listings of a shoot's folders.
import error
import json { Json }
import server/http { Request, Response, SignedIn }
import server/rate
import server/verbs { Verbs }
import ./access
import ./checked_listings { Listing }
import ./names { key_of }
import ./refusals
import ./retries
import ./saved_listings { ListedFile, SavedListing }
import ./state { database, Shoot, State }

const max_folders = 100

// A plan is saved as one row, which at this size still fits if every name is as long as can be.
const max_files = 30_000

// This allows a member 100 of the largest listings, whether or not they replace each other.
pub const listed_files = rate.Rate { name: "listed_files", n: 3_000_000, per: 24h }

// For the routes that handle all of a folder's or a shoot's files at once.
pub const bulk = http.Options { memory: 512 << 20, cpu: 5s }

pub fn add_routes(edit router: http.Router<Text>) {
  router.with(bulk, group => {
    group.read("GET /studios/:studio/shoots/:shoot/listings/:folder", show)
    group.write("DELETE /studios/:studio/shoots/:shoot/listings/:folder", delete)
    group.with(http.Options { max_body: 32 << 20 }, large => {
      large.write("PUT /studios/:studio/shoots/:shoot/listings/:folder", put)
    })
  })
}

data Files is Json { files: List<ListedFile> }
pub data ListingSummary is Json { folder: Text, file_count: Int }

fn put(
  caller: SignedIn<Text>,
  request: Request,
  studio: Str,
  shoot: Str,
  folder: Str,
  body: http.Later<Files>,
) -> Response {
  // A listing is counted once, as exactly its files, toward its sender's daily limit.
  claim rate.enforce.calls.size <= 1
  claim before State.save_listing(_, _, _, saved) {
    rate.enforce(listed_files, caller.id, saved.files.size) returned _
  }

  // A stranger's listing is refused before the work of reading it.
  _ = database.read(request, state => access.viewer_for(state, caller, studio).shoot(state, shoot))
  listing = SavedListing { folder: refusals.label("folder", folder), files: body.read().files }
  if listing.files.size > max_files { fail too_many_files() }
  rate.enforce(listed_files, caller.id, listing.files.size) catch refusal {
    return retries.refuse_unless_retry(caller, request, refusal)
  }

  request.compute(() => { _ = checked(listing) })

  database.write(request, caller, (state, tx) => {
    var row = access.writer_for(state, tx, studio, :assistant).shoot(state, shoot)
    count_folder(edit row, listing)
    state.save_shoot(studio, shoot, row)
    state.save_listing(studio, shoot, listing)
    http.json_of(200, ListingSummary { folder, file_count: listing.files.size })
  })
}

// A saved listing can fail this too, if names have come to be compared differently since.
pub fn checked(listing: SavedListing) -> Listing {
  Listing.from_saved(listing) catch problem {
    fail match problem {
      :same_name(first, second) => refusals.new(
        422,
        "same_name",
        "Two files have the same name, apart from letter case or how an accent is typed.",
        [("folder", listing.folder), ("file", second), ("other", first)],
      )
      :unclear_camera(file) => refusals.new(
        422,
        "unclear_camera",
        "Several cameras used this base name, so the file has to name one of them.",
        [("folder", listing.folder), ("file", file)],
      )
    }
  }
}

// Notes how many files the folder has, and fails if the shoot can't take it.
fn count_folder(edit row: Shoot, listing: SavedListing) {
  // On many disks these would be one folder, and each listing's steps would miss the other's files.
  for other, _ in row.file_counts {
    if other != listing.folder and key_of(other) == key_of(listing.folder) {
      message: Literal = "This folder is already listed under another spelling."
      fail refusals.new(409, "same_folder", message, [("other", other)])
    }
  }

  row.file_counts[listing.folder] = listing.files.size
  if row.file_counts.values().sum() > max_files { fail too_many_files() }
  if row.file_counts.size > max_folders {
    fail error.conflict("A shoot has at most {max_folders} folders.", code: "too_many")
  }
}

fn too_many_files() -> error.Error {
  error.conflict("A shoot has at most {max_files} files.", code: "too_many")
}

fn show(
  caller: SignedIn<Text>,
  request: Request,
  studio: Str,
  shoot: Str,
  folder: Str,
) -> Response {
  database.read(request, state => {
    listing = access.viewer_for(state, caller, studio).listing(state, shoot, folder)
    http.json_of(200, Files { files: listing.files })
  })
}

fn delete(
  caller: SignedIn<Text>,
  request: Request,
  studio: Str,
  shoot: Str,
  folder: Str,
) -> Response {
  database.write(request, caller, (state, tx) => {
    var row = access.writer_for(state, tx, studio, :assistant).shoot(state, shoot)
    _ = error.found(row.file_counts.swap_remove(folder))
    state.save_shoot(studio, shoot, row)
    state.listings.remove((studio, shoot, folder))
    http.empty(204)
  })
}
