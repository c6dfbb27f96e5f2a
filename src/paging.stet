// Reads a list that a service sends a page at a time.
import error
import json { Json }
import web

// The last page has to say so with a null `next`. If it could be left out, a service that gave its
// cursor another name would seem to have just one page.
pub data Page<T> { items: List<T>, next: Text?? }
pub Page<T: Json> is Json

// `path` is the next page's, or none once the last has come.
pub type Pager { pub readonly list: Url, path: Url?, cursors: Set<Text> }

pub fn Pager.new(take list: Url) -> Pager { Pager { list, path: list, cursors: Set() } }

// Returns the next page's items, or none if there are no more pages.
pub fn Pager.next<T: Json + Owned>(edit self, api: web.Client) -> List<T>? {
  path = try @path
  Page { items, next } = api.get_json<Page<T>>(path)
  stated = next else fail error.other("a page has no `next`")
  if stated is some(cursor) and not @cursors.add(cursor) {
    fail error.other("the pages go round in a circle")
  }

  @path = stated.map(cursor => @list.add_query_param("cursor", cursor))
  items
}

// The first page has come, and so has each that another points to, up to one that says it's the
// last.
pub spec fn was_read_in_full<T: Json + Owned>(list: Url) -> Bool {
  skips_nothing<T>(list, none)
    and any web.Client.get_json<Page<T>>(_, _) returned page { page.next is some(none) }
}

pub spec fn Pager.is_on_course<T: Json + Owned>(self) -> Bool { skips_nothing<T>(@list, @path) }

spec fn skips_nothing<T: Json + Owned>(list: Url, upcoming: Url?) -> Bool {
  is_reached<T>(list, upcoming) and every web.Client.get_json<Page<T>>(_, _) returned page {
    page.next is some(stated)
      and if stated is some(cursor) {
        is_reached<T>(list.add_query_param("cursor", cursor), upcoming)
      }
  }
}

spec fn is_reached<T: Json + Owned>(wanted: Url, upcoming: Url?) -> Bool {
  identical(upcoming, some(wanted))
    or any web.Client.get_json<Page<T>>(_, path) returned _ { identical(path, wanted) }
}
