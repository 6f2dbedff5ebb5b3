// Keeps the zoom in the page's address, so that Back, reloads and bookmarks all work.
import router
import ./editing
import ./notebook
import ./rules/places { Place }

task follow_address {
  restart on router.fragment()

  wanted = Place.from_key(router.fragment()).surviving(notebook.outline.nesting)
  if wanted != notebook.zoom { editing.look(it => it.zoom_to(wanted)) }
}

task follow_zoom {
  restart on notebook.zoom

  key = notebook.zoom.key()
  if Place.from_key(router.fragment()).surviving(notebook.outline.nesting) != notebook.zoom {
    router.step("#{key}")
  }
}
