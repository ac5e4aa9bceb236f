.document { max-width: 52rem }
