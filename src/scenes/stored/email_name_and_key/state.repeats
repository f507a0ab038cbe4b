8ptoÂ€V‚ªL²y¯¥íc9—ŽÀRðp€EPRÉ\áªô-pÈ