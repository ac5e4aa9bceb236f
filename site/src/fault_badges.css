.billing.warning { font-weight: 600 }
