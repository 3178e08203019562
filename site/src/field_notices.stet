// The messages about one field of a form, for a field where Stet's own way of showing them won't
// do.
import notices { Notices }
import ../../share/direction { isolated }

// Give the field this `id` as its aria-describedby.
pub view FieldNotices(field: Str, id: HtmlName) {
  <Notices field={field} id={id} class="field-error">
    view show(notice) {
      <small>
        // The question about a change on another device quotes the new text just as it was typed.
        if notice.kind is :changed_elsewhere { {isolated(notice.text)} } else { {notice.text} }
        " "
        <notices.Buttons notice={notice}/>
      </small>
    }
  </Notices>
}
