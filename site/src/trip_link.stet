// A link to a trip or a claim, or to one of its accepted versions.

// The first part of the address. A traveler's screen is under /trips, and an approver's is under
// /claims.
pub type Section = trips | claims

// With no `version`, it opens the correction, if there is one.
pub view TripLink(section: Section, id: Str, children: view(), version: Int? = none, ...a) {
  <a
    href={
      if version is some(number) {
        "/{section.name}/{id}?version={number}"
      } else {
        "/{section.name}/{id}"
      }
    }
    ...
  >
    children()
  </a>
}
