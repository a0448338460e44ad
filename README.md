# Open-Access Activation Service

Retail providers that share one passive optical network queue their subscribers' activations here.
