/* So that each label fits on one line on a phone. */
.field-pair { grid-template-columns: 8fr 7fr; column-gap: .75rem }
