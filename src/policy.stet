// How long a gateway waits when acknowledgments go missing.

pub data Policy {
  ack_timeout: Duration = 2s,  // After this long, a part is due to be sent again.
}
