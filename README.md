# Attributes Along A Pipe

An HTTP service where a gas network defines properties that vary along its mains, and saved views
return the exact stretches that meet their conditions.
