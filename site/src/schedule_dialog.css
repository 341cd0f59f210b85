/* It keeps its room while it's empty, so that Save doesn't move under the pointer. */
.new-deadline { min-height: 3em; line-height: 1.5 }
.new-deadline p { margin: 0 }

@media (max-width: 28rem) {
  .new-deadline { min-height: 4.5em }
}
