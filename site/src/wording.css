/* A count stays on its name's line. */
.count { white-space: nowrap }
