.controls, .gaps, .alert { margin-bottom: 0.8rem }
.controls { justify-content: space-between }

/* On a phone, lineup_table.css keeps a row's players within this panel's width. */
@media (max-width: 600px) {
  .panel { container-type: inline-size }
}
