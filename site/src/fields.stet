// The fields of a form, each with its label. Which one to use depends on what's typed in it:
// - For free text in a form that `edits` a draft, use TextField or TextArea. If the text is changed
//   on another device, the form quotes it, and these keep its direction to itself.
// - For any other input, such as a number, or text that's only sent, use Field.
// - For a control that's none of those, draw FieldNotices after it.
import notices { Notices }
import ../../share/direction { isolated }

// If what's typed is refused, Stet puts the reason after the label, inside the div.
pub view Field(label: Str, ...input) {<div><label>{label} <input .../></label></div>}

// `field` is the name of the draft's field that this is tied to.
pub view TextField(label: Str, field: Literal, ...input) {
  <div>
    <Field label={label} aria-describedby={notices_id(field)} .../>
    <FieldNotices field={field}/>
  </div>
}

pub view TextArea(label: Str, field: Literal, ...textarea) {
  <div>
    <label>{label} <textarea aria-describedby={notices_id(field)} ...></textarea></label>
    <FieldNotices field={field}/>
  </div>
}

// The messages about one field, in place of Stet's own. Give its control `notices_id(field)` as its
// aria-describedby.
pub view FieldNotices(field: Literal) {
  <Notices field={field} id={notices_id(field)} class="field-error">
    view show(notice) {
      <small>
        // The question about a change on another device quotes the new text just as it was typed.
        if notice.kind is :changed_elsewhere { {isolated(notice.text)} } else { {notice.text} }
        " "
        <notices.Buttons notice={notice}/>
      </small>
    }
  </Notices>
}

pub fn notices_id(field: Literal) -> HtmlName { "{field}-notices" }
