/* The margin keeps a warning clear of the Close button. */
.wet, .unsaved { margin: 0 var(--control-height) 0.75rem 0; padding: 0.5rem 0.75rem; border-radius: 6px }
.wet { background: #d9ebf7; color: #22355e }
.unsaved { background: #fbdccf; color: #6b2417 }
