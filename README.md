# Mesh Rooftop Change Order

An HTTP service that orders restarts and radio changes across a community wireless network, so that no rooftop router loses its route before it has received its instructions.
