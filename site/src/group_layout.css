.brand { min-width: 0; max-width: min(20rem, 60vw) }
.brand span { overflow: hidden; text-overflow: ellipsis; white-space: nowrap }
